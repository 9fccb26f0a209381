9997 9765 10046 10287 10347 10012 9808 9681 9593 9386 9193 9095 9894 9542 9814 9084 9534 9421 9585
9291 9593 9573 9636 8645 8859 9555 9840 9238 8975 9360 9057 9023 9296 8917 8413 8651 8964 8545 8834
8557 8811 8499 8836 8473 8255 8635 8560 8469 8017 8256 8579 8371 7971 8547 8307 8160 8023 8069 8188
7471 7914 7663 8037 7927 7873 7930 8195 8206 7442 8111 7694 7238 7901 7384 7387 7707 7422 7470 7677
7445 6750 7216 6974 6958 6918 7208 7156 7049 7290 7060 6942 7180 7050 6949 7097 6996 6841 6775 6644
6509 7137 6701 6135 6594 6387 6303 6396 6488 6602 6323 6297 6399 5824 5931 5925 6361 6065 5891 5898
5792 6049 5943 6015 6004 5997 5892 5688 5815 5713 5700 5897 5496 5693 5637 5538 5409 5462 5388 5224
5198 5058 5227 5693 5064 5370 5225 5323 5268 5092 5121 5025 4976 4926 4997 4600 4793 4777 4642 4724
4945 4635 4832 4779 4533 4491 4507 4443 4757 4441 4382 4244 4233 4191 4180 4218 4260 4091 3915 4255
4067 4011 3866 4016 4011 4054 3993 4042 4000 4373 3758 4019 3717 4017 3957 3876 4118 3923 3811 3979
3944 3770 4177 3952 3939 3740 4148 3996 4055 4065 3839 3908 4099 3981 4183 3952 4144 4155 3918 3961
4052 3962 4001 4019 3867 3905 4033 3961 3876 3924 4029 4042 4023 4021 4196 3959 3933 4093 4019 3963
3918 3942 4015 4038 3847 3664 4132 3904 3995 3881 3731 3808 3808 3904 3968 3972 3965 4141 3987 4100
4021 3831 3835 4100 3945 4112 3911 3783 3892 3968 3848 4108 4011 3995 3876 4234 4040 3872 4149 3934
4094 3879 3922 4142 3927 3907 4121 4004 3804 4145 4013 4106 3916 4036 4056 3786 3952 4012 3881 4097
4034 3883 3924 3935 4049 3932 4021 3955 3949 4164 4228 4111 4017 3944 4001 3839 4191 4013 3893 3926
4061 4053 3910 4012 3692 3962 4165 4057 3862 4088 3958 3889 4020 3928 4289 4105 4042 4094 3991 3883
3786 4007 4083 3981 3960 3805 3841 4216 3853 3781 4025 4181 3955 3994 4203 3874 3989 4115 4192 3984
3971 4010 4033 3816 3947 3958 4065 3872 4105 4047 4015 3862 3778 3957 3979 3906 3993 3910 3976 3986
4306 3916 4100 4130 3996 3952 4081 4125 4191 4151 3943 3958 3960 4105 4046 4175 4071 3943 3774 3897
4096 4116 4046 4071 3954 3870 3925 4011 4099 4183 4136 4160 3835 4021 3985 4080 4060 4110 4144 3912
3935 4021 3999 4018 4073 4096 4032 3838 3705 3918 3975 3847 3982 4073 4163 4130 3875 4118 4099 4188
3961 3947 4077 4024 3903 4294 3943 3941 3967 3886 3905 4040 4003 3871 4024 4142 4150 3941 3927 4027
3845 3887 4131 4027 4027 3939 3870 3916 4096 3961 3950 3958 3948 4086 3959 3875 3890 4057 4034 4294
3856 4143 3808 4095 3950 4022 4071 3964 4055 3852 4125 3955 3997 4054 3920 4037 3970 4098 4008 3825
3787 3796 3945 4101 4029 3920 4029 4035 4011 4032 4072 3986 4020 3809 3877 3957 3913 3772 4013 3947
4149 3923 4067 3810 4125 4013 3949 3921 3802 3952 3958 4093 3931 3831 4024 4003 4044 4163 3956 4022
4017 3997 3962 4129 3981 3973 3829 4117 3956 4105 3912 3924 4114 3991 4098 3924 3774 4099 4111 3933
3857 3983 3808 3958 4005 4019 3915 4182 4170 4091 3917 3889 4010 4027 3860 4222 3890 4015 4187 3859
3960 4024 4030 4065 4117 3754 3949 3971 3930 3749 4191 4053 4063 3793 4152 3938 4219 3983 3971 4148
4128 3919 3970 3841 4052 4075 4263 3935 3999 4003 4046 3904 4090 3799 4027 3969 4045 3585 3952 4096
4124 3685 4020 4187 4298 3990 4015 3926 3906 4204 3824 4071 3757 3899 4036 3814 4139 4107 4071 3866
4119 4108 3975 3917 3940 3998 3896 3796 4019 4036 4107 4080 3824 4219 3934 3838 4041 3892 3947 3862
3785 3843 4065 3972 4110 4073 4015 4082 3855 4069 3956 4101 3862 3976 3918 4071 3913 4072 3974 4065
3926 3974 4013 4088 3941 4111 3926 3950 3951 4147 4007 3879 3946 4195 4119 4190 4179 3926 4027 4185
3969 3965 3803 3833 4058 3926 4090 4065 4175 4056 4026 4239 3994 3991 3909 4131 3970 4031 3884 4069
3997 4000 3969 4090 3850 4007 3938 4097 3957 4100 4048 3862 3893 4193 4041 4104 3890 4167 4021 3882
3968 4144 3769 4021 4079 3796 4035 3978 3999 3974 3686 4205 3853 4088 4014 3966 4195 4080 4083 4021
4068 4147 3800 4034 4055 3952 4146 3895 4107 4099 3979 3901 3737 4069 4076 4006 3864 4008 4061 4019
3909 3912 3884 4020 3941 3987 3915 4060 3933 3879 3912 4100 4110 3719 3885 3936 3968 3959 3995 3971
3817 3998 3975 4028 4116 4021 3989 3918 3917 4018 3871 4153 3975 4106 4051 3863 4000 3929 4015 3939
3957 3942 4011 3942 4026 4102 4252 3814 3986 4096 3926 3824 3769 3786 4236 3722 3999 4035 4221 3874
4050 3849 3962 4141 3967 4009 4215 4106 3870 3981 4234 3920 3961 4153 3961 4067 4003 3965 4205 3797
4062 3929 4020 4173 3972 4067 3889 4048 4092 4082 4131 4075 4075 4086 3958 4177 4155 4059 4031 3827
3923 4012 3847 3975 3934 4057 3974 3971 4117 3726 3945 3869 4161 4032 3830 3744 3997 4038 4139 4071
3867 4040 4070 3816 3923 4074 4018 4091 4054 4051 3691 4094 3950 3966 3993 4027 3893 3867 3654 4176
3742 3948 3932 4007 4068 3812 4227 3815 3808 3917 4005 3997 4048 3953 4126 4170 4152 4139 4019 4114
4142 4079 4047 4079 3947 4036 3885 3941 4064 3856 4165 4022 4110 4299 4258 4102 4036 3832 3853 4123
3898 3840 4059 4085 4053 3653 3902 4051 3921 3829 3964 3983 3942 4119 3899 3911 4064 3907 3916 4119
4047 3837 4091 3920 4053 3726 3747 3726 3938 4010 4050 4002 4321 3793 3920 3997 4055 3864 3893 3997
4037 4163 3806 4015 3926 4082 3905 3820 3912 3981 4122 4213 3938 3918 3890 3868 3830 4003 4005 3850
3779 4139 3765 3961 4089 4038 3989 3972 4117 4095 4190 4114 4166 3865 3902 3940 4031 4179 4023 4097
4180 3844 3990 4097 3867 4038 4012 4044 3982 4027 4038 4108 3934 3827 3886 3969 4179 4074 4152 4262
4006 3952 4067 4191 3924 4022 3986 3985 4033 4127 3899 3965 3968 4230 4122 4049 4120 3975 4141 4168
4044 4067 3857 3787 4122 4011 4067 3805 4211 3837 4023 3925 3998 4034 4055 4036 4252 3908 4036 4066
4018 4221 3896 3793 3843 4026 4129 4127 4012 4018 4201 3824 3893 4249 4067 4149 4134 3930 3953 3887
3963 3876 3939 3944 4097 3969 4083 3974 4154 3967 3982 4041 4048 4141 4115 3949 3934 3944 3993 4209
3925 4157 4134 3877 3948 3780 3837 4127 4041 4129 3915 4145 4032 4046 4117 4092 4111 3806 3803 3977
4050 4131 4082 4017 4086 4028 3934 4021 3908 3832 3921 4136 3983 4176 4145 4096 3863 3861 3963 3947
4115 3876 4080 3958 3856 4038 4148 4044 3922 3904 3873 4035 3922 3923 4090 3943 3850 4032 4126 3870
4061 3968 3943 4152 4201 3943 4124 4118 4083 3914 4104 3997 3913 4103 3814 3992 3863 4158 4127 4144
3955 4371 3928 4051 4067 3950 3881 3953 4060 3744 3848 4076 4207 4000 3801 3943 4080 3964 4056 3839
3967 3864 3971 4040 4089 3995 3757 4002 3983 3891 3802 3971 4017 4026 4091 4018 4159 4084 3967 4114
4095 3966 3919 3971 3908 3934 3956 4146 3909 3905 3902 4012 3959 4110 3973 3831 4111 4036 3939 3804
4044 4001 4141 3927 4260 3897 4098 3952 4053 3825 4104 3970 4062 3970 3925 4027 4052 4158 3902 3922
4087 4136 3963 3972 3713 3867 3882 3874 3983 4074 3882 3864 3955 3872 3998 4042 4018 3746 4132 4030
3929 4007 3740 3895 4028 3946 4168 4014 4095 3920 4023 4116 3803 3904 3928 4014 3956 3986 3943 3855
4125 3975 3932 3889 4005 4194 3878 3882 4088 3873 3838 4197 3779 3984 4049 3722 4162 4068 3946 3943
4033 3861 4247 3979 3965 3879 4128 3947 3887 3890 4325 3859 4111 3768 4216 4058 3980 4035 3983 4061
4082 3988 4111 4063 3795 4073 4216 4036 4214 3781 3890 4122 4233 4054 3925 4095 3946 3858 3957 4007
4141 3811 3995 3975 3664 3977 4002 4095 4117 3795 3952 4157 4178 3750 4168 4092 4154 3967 4089 3867
3975 4051 4222 4000 3843 3989 4127 3969 3834 4104 4136 4066 3772 4062 4030 4141 4136 3878 4051 4083
3962 3912 3845 3787 4016 3820 3933 4000 4024 4061 3844 3871 3861 4076 4051 3857 3952 4053 3926 3785
4038 4010 3943 3871 4120 4025 3818 3989 3849 4000 3938 4091 3771 4167 3975 3956 3967 3986 3878 3875
4066 4020 4156 4068 3938 3996 4043 4078 3925 4138 4181 3989 4088 4155 4077 3965 4283 3950 3909 3944
4071 3962 4082 4113 3991 3879 4103 4142 3749 3783 3970 4168 3985 3782 3894 3916 4053 4026 4154 4018
3940 3883 4073 4051 3985 4011 4109 3874 4140 4086 3972 3924 4026 3910 4163 4015 3974 3866 3898 3979
4072 4000 4021 3956 4025 4040 3885 4120 3963 3861 4121 4017 3996 4001 3926 4038 4074 4037 4141 3528
4093 4017 4095 3793 4038 3853 4111 4168 3966 3778 4075 4068 4051 3891 4249 4176 4038 3984 3996 4164
4033 3994 4157 4086 4076 3959 4170 3996 3922 4121 3845 4141 3977 3999 3960 3980 3794 4111 4069 3882
4088 4133 4107 3763 3949 4154 3930 4001 3994 4141 4024 3923 4026 4046 3925 3966 3740 4273 4040 4122
4099 4133 3922 4025 3860 4057 3909 4012 4015 3969 4102 4002 4017 4247 4028 4101 3944 4198 3768 3895
4001 4064 4037 4028 4180 3922 3992 3876 4114 3971 3880 3761 3964 3882 4002 4007 4110 3865 4035 4038
4042 4071 3975 3759 4060 4154 3966 3856 3883 4076 4018 3891 3932 4194 3880 4005 4012 3936 3912 3979
4214 3918 4032 3982 3955 4191 3948 4012 4021 3928 4198 3851 4302 3918 3725 3969 3908 4121 3997 4177
3864 4144 3890 3874 3863 3895 3780 4081 4040 3924 4170 3857 3782 3996 4112 3958 3843 4017 4219 4061
3977 3997 3995 4102 3749 3903 3908 4002 3885 3914 3959 4029 3818 3885 4032 4149 4219 3966 4194 3894
4097 3805 4077 3949 3981 4055 4021 4102 3949 3938 3845 4023 3908 4261 3593 4057 3913 4027 4183 4107
4196 3939 3947 3981 4105 4093 3968 4174 4033 3968 4036 3969 4006 3879 4152 3987 3910 3922 4060 3909
3865 3919 3810 4064 4098 3956 4014 4010 4018 4000 4018 4006 4121 4054 4059 3855 3797 4083 3860 3743
4034 4016 4066 3969 4013 4041 3842 4141 4023 3976 4045 3875 3898 3921 4021 4039 4076 4016 4151 3917
4002 3977 3999 3771 4006 4029 4088 3870 3964 3940 3988 3810 4061 4122 3993 4051 4022 3960 3922 3881
3934 4162 4065 4045 3927 3820 4022 3891 3915 3951 3926 3716 3984 4212 3795 4035 3754 4090 3924 3949
3943 4143 3966 3980 4121 3978 3909 3935 4037 4063 4143 3824 3865 3982 4200 3847 4050 3902 3897 4076
3829 3785 3908 4031 4000 3891 3853 4001 4012 3921 3860 3966 3759 3728 4014 3882 4157 4123 4083 4128
4002 4179 4050 3947 4062 4021 3958 4043 4003 3975 4066 4031 4065 3884 4223 4138 4205 4042 4127 3974
4051 3809 4135 3991 3854 3869 3815 4142 4018 3847 3859 3813 3869 3905 4028 4320 4014 4044 3882 3742
4068 4078 4209 4115 3893 4018 4334 4079 4120 4010 3929 3974 3826 4058 3977 3722 4093 4160 4141 4165
3687 4021 3995 4176 4025 4003 3954 4048 3934 3946 3852 3793 4003 3966 3826 4171 4027 3880 3904 4149
4014 4019 3994 3906 3878 4096 3951 3960 4195 3818 3859 3948 4128 3982 4220 3970 3955 3979 3852 4096
3788 4094 3863 3929 3911 4054 4063 4053 4026 4061 3895 3931 3830 4037 3888 4097 4151 3905 4108 3892
3880 4212 3929 4052 3820 3837 4052 4189 3945 3890 4043 4168 4064 4222 3820 4019 3913 4166 3843 4085
3787 3908 3912 3837 4003 4065 4007 4212 4035 4089 3966 4118 4238 4077 4027 4076 3808 3864 3913 3769
3766 3912 4109 4135 3940 3946 3853 3990 4022 3985 3935 4161 4022 4149 4159 3950 3967 4198 3969 4077
3989 4019 4073 3998 3998 3970 3853 3918 4120 3998 4180 4065 4141 4009 3793 4084 3949 3987 4234 4089
3932 4083 4261 3802 3826 4091 4126 4030 4153 3856 3993 3992 3946 3953 4043 4037 4037 3941 3986 4008
4051 4027 3896 3881 3823 3765 4106 4116 4104 3889 3960 4158 3759 3999 4092 3917 3982 3996 3892 3926
3932 4045 4210 3931 3944 4007 3934 3906 3955 4129 4137 4101 4082 4119 3927 4009 3850 4084 4105 3959
3951 4145 3775 3919 3992 3939 3760 3910 4052 4178 3856 4188 4182 4219 3762 4201 3941 3990 4155 4078
4057 4016 4144 3754 3947 4275 3892 4123 4052 3985 4239 3762 4229 4129 4000 3864 4098 4016 3935 3898
4218 3963 3979 3979 4027 4241 4305 4040 4157 4166 3819 3843 4170 3981 3985 4068 3799 3957 4007 3945
4383 4191 3809 4130 3960 3950 4124 4037 3960 4003 3865 4184 4220 3828 4212 4091 3932 3997 4261 4145
3858 3992 4091 4035 4004 3977 4178 4111 3864 4079 4089 4103 4159 3888 3991 3898 4070 3977 3893 3738
3927 3894 3841 4144 4005 4060 3950 4044 4054 3787 3808 3882 4121 4106 3976 4020 4355 3948 4093 3822
4012 3866 3901 4096 4045 3941 3928 3911 3994 3936 3932 4170 4139 3866 3810 4115 4000 4183 3956 3952
3805 3964 4006 3950 3895 4071 4309 4016 3968 4067 3873 4003 4007 4168 3897 4092 4012 3985 3902 4063
3879 4058 3960 4019 3973 3984 3842 4189 3818 4282 3957 4342 3846 4048 3918 3779 4201 4054 4161 3925
3951 4226 3778 4082 4042 4068 3906 3991 4080 4033 4018 3886 3977 4007 4003 4159 3985 3854 4099 4271
4155 3818 3978 4088 3813 4103 4131 4140 3944 3914 3840 4202 4235 4189 3880 4219 4077 4101 3921 3922
4030 3902 4017 3928 3926 3989 4266 3900 3944 4172 3643 4162 4141 4066 4223 4166 4055 4137 3993 4031
3914 3899 4161 3837 3919 4148 4250 3869 3682 3733 4083 3884 3814 3973 3928 3904 4318 4031 3953 4109
3965 3896 3831 4030 3949 4097 3906 4000 3984 3987 4006 4052 3894 3869 4139 3912 4020 4283 3952 3835
4120 3991 4028 4247 4016 3872 3973 3754 4136 3956 3983 4092 3997 4125 4073 4070 3807 4174 4201 3888
3941 3882 4226 4009 4207 4005 4010 3881 4111 4072 3997 4054 3947 3957 3747 4106 3775 4064 3907 3991
4383 3846 4072 4073 3979 4038 4019 3955 3881 4016 4035 3833 4140 3961 4047 4053 3874 4136 3815 3887
3765 4202 3813 3790 4054 4154 4127 3966 4005 3937 4067 4160 3937 4195 4028 3760 3889 3949 4345 4046
4028 4162 4104 4159 4061 3961 3997 4057 4140 4114 4127 3914 4105 4021 3918 4040 3756 4085 4096 4216
4220 4025 4103 4181 4090 3989 4113 4021 4112 3762 4273 3760 4083 3894 3638 3772 4144 3957 3996 3860
4125 3882 4237 3953 3923 3947 4088 3912 4165 3774 3920 4004 3927 3612 3743 3873 3980 3959 3794 3921
4065 3863 3996 4107 4016 3936 4159 3940 4224 3830 4098 4276 3942 3895 3852 3967 3980 4163 3973 4310
3919 4028 4157 3942 3845 3743 4068 3981 4050 4161 4087 4162 3842 3966 3972 4030 4181 3880 4178 3917
3945 4142 3911 3843 3906 4009 3876 4171 4061 4206 4219 3814 3872 4069 4037 3823 4129 4065 4008 3895
3902 4015 3933 3967 3935 3998 3994 4002 3987 4036 3806 3892 3906 3742 4067 4041 4012 3784 4248 4061
3892 4016 4027 3864 3823 4205 4113 3978 4041 3897 3865 4002 4189 4123 3743 3980 4019 4037 3925 4108
4106 3897 3899 3930 4105 3970 4073 3945 4003 4238 3978 3947 4051 4036 3990 4077 4120 4182 4119 3818
4050
